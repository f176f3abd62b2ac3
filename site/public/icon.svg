<svg xmlns="http://www.w3.org/2000/svg" viewBox="0 0 32 32"><path d="M20 22A10 10 0 1 1 21 9" fill="none" stroke="#bf3d19" stroke-width="4" stroke-linecap="round"/><circle cx="26" cy="16" r="5" fill="#0d7560"/></svg>
