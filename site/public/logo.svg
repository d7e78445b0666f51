<svg xmlns="http://www.w3.org/2000/svg" viewBox="0 0 32 32">
  <rect width="32" height="32" rx="7" fill="#f3ead8"/>
  <circle cx="10" cy="10" r="4.6" fill="#d9593d"/>
  <rect x="17.6" y="5.6" width="8.8" height="8.8" rx="1.6" fill="#e2a528"/>
  <path d="M10 16.8l4.5 2.6v5.2L10 27.2l-4.5-2.6v-5.2z" fill="#2f8f83"/>
  <circle cx="22" cy="22" r="4.1" fill="none" stroke="#17423d" stroke-width="1.2" stroke-dasharray="2.2 1.5"/>
</svg>
