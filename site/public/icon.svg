<svg xmlns="http://www.w3.org/2000/svg" viewBox="0 0 32 32"><path d="M5 29 16 6l11 23z" fill="#e8508f"/><path d="M9 21h14M12 14h8" stroke="#ffe27a" stroke-width="3"/><circle cx="16" cy="5" r="4" fill="#f2c14e"/></svg>
