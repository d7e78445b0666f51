// How an order's jobs follow from its lines.
part of finishing

proof fn job_adds_up(job: Job, lines: [Line], project: Project) {
  require printing.is_job_of(job, project)
  require every part in project.parts { printing.goes_on_its_sheet(part.design, project) }
  require lines
    == project.parts
      .filter(part => part.ordered(project.lineup()) > 0)
      .map(part => Line { part, quantity: part.ordered(project.lineup()) })
  claim job.layout.spots.size == pieces_on(job.stock, lines)

  prove job.layout.spots.size
    == printing.batches_wanted(job.stock, project).sum(batch => batch.count)

  spec total = project.parts.sum(part => if printing.stock_of(part.design) == job.stock {
    Int(part.ordered(project.lineup()))
  } else {
    0
  })

  prove printing.batches_wanted(job.stock, project).sum(batch => batch.count) == total
  prove pieces_on(job.stock, lines) == total
}

proof fn line_is_laid_out(line: Line, jobs: [Job], project: Project) {
  require any part in project.parts { identical(part, line.part) }
  require not printing.is_oversized(line.part, project)
  require line.quantity == line.part.ordered(project.lineup()) > 0
  require printing.are_jobs_of(jobs, project)
  claim is_laid_out(line, jobs)

  if printing.stock_of(line.part.design) is some(stock) {
    prove printing.batches_wanted(stock, project).has(printing.batch_of(line.part, project))
    prove every job in jobs {
      if job.stock == stock {
        job.layout.batches.has(printing.batch_of(line.part, project))
      }
    }
  }
}
