<svg xmlns="http://www.w3.org/2000/svg" viewBox="0 0 32 32"><rect width="32" height="32" rx="6" fill="#fffdf6"/><rect x="4" y="6" width="24" height="11" rx="2" fill="#1d1c1a"/><path d="M20 18c3 4 4 5 4 7a4 4 0 0 1-8 0c0-2 1-3 4-7z" fill="#bf2e1f"/></svg>
