<svg xmlns="http://www.w3.org/2000/svg" viewBox="-55 -104 110 110"><path fill="#3f9149" d="M0-6C-14 8-41 0-39-30C-37-60-10-76 3-100C11-76 38-60 38-28C38 0 14 8 0-6Z"/><path fill="none" stroke="#e3dc72" stroke-width="5" d="M0-6Q-2-50 2-80"/></svg>
