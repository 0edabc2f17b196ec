<svg xmlns="http://www.w3.org/2000/svg" viewBox="0 0 32 32"><path d="M16 2C11 10 5 15 5 20a11 10 0 0 0 22 0C27 15 21 10 16 2Z" fill="#1e9fdc"/><rect x="10" y="17" width="12" height="7" rx="1.5" fill="#ffc145"/></svg>
