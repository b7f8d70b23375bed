<svg xmlns="http://www.w3.org/2000/svg" viewBox="0 0 32 32">
  <rect width="32" height="32" rx="7" fill="#14112a"/>
  <path d="M11 17 10 7M15 16V5M19 16l1-10M22 18l3-8M11 24l-6-7" stroke="#f3c969" stroke-width="3.6" stroke-linecap="round"/>
  <rect x="9" y="13" width="15" height="15" rx="6" fill="#f3c969"/>
  <ellipse cx="16.5" cy="21.5" rx="2.6" ry="3.4" fill="#14112a"/>
</svg>
