<svg xmlns="http://www.w3.org/2000/svg" viewBox="0 0 32 32"><rect width="32" height="32" rx="7" fill="#ffc917"/><g fill="none" stroke="#0b2a66" stroke-width="2.2" stroke-linecap="round" stroke-linejoin="round"><circle cx="9" cy="20" r="4.5"/><circle cx="23" cy="20" r="4.5"/><path d="M9 20l4-8h8l-5 8zM23 20l-3-11h3"/></g></svg>
