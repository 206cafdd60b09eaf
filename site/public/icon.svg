<svg xmlns="http://www.w3.org/2000/svg" viewBox="0 0 32 32"><rect width="32" height="32" rx="7" fill="#1a1e42"/><path d="M6 25Q21 24 26 7" fill="none" stroke="#ffd483" stroke-width="4" stroke-linecap="round"/></svg>
