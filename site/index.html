<!doctype html>
<html lang="en">
<head>
  <meta charset="utf-8">
  <meta name="viewport" content="width=device-width, initial-scale=1">
  <title>Punchlist: a board game quote request</title>
  <meta name="description" content="Check a board game's parts against its player counts, printing sheets and box, and then write the request for factories.">
  <link rel="icon" href="/logo.svg">
  %SCRIPTS%
  %STYLES%
</head>
<body></body>
</html>
