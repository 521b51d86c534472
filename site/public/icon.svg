<svg xmlns="http://www.w3.org/2000/svg" viewBox="0 0 32 32"><circle cx="16" cy="16" r="16" fill="#0f7482"/><path d="M16 5l2.6 8.2 8.4.2-6.8 5 2.6 8.1-6.8-4.9-6.8 4.9 2.6-8.1-6.8-5 8.4-.2z" fill="#ff9038" stroke="#ff9038" stroke-width="2" stroke-linejoin="round"/></svg>
