<svg xmlns="http://www.w3.org/2000/svg" viewBox="0 0 32 32"><rect width="32" height="32" rx="7" fill="#1f5c3a"/><path d="M8 10h9M13 16h11M8 22h6" stroke="#fff" stroke-width="4" stroke-linecap="round"/><circle cx="23" cy="22.5" r="2.5" fill="#f3c04d"/></svg>
