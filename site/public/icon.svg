<svg xmlns="http://www.w3.org/2000/svg" viewBox="0 0 32 32">
  <ellipse cx="16" cy="16" rx="15" ry="12" fill="#0c3531" stroke="#cfe3dc" stroke-width="1.5"/>
  <path d="M16 5 26 24 2 12h28L6 24z" fill="none" stroke="#ffd98a" stroke-width="1.5" stroke-linejoin="round"/>
</svg>
