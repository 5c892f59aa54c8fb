<svg xmlns="http://www.w3.org/2000/svg" viewBox="0 0 16 16" fill="#f2a93b"><rect width="16" height="16" rx="3" fill="#141414"/><path d="M8 2a6 6 0 0 1 0 12zM6 2h2v2H6zM4 4h2v2H4zM2 6h2v2H2zM6 6h2v2H6zM4 8h2v2H4zM6 10h2v2H6zM3 11h2v2H3z"/></svg>
