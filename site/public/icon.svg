<svg xmlns="http://www.w3.org/2000/svg" viewBox="0 0 32 32"><path d="M13 1h6v5h-6z" fill="#c98f4e"/><path d="M12 5h8v6q5 1 5 6v11q0 3-3 3H10q-3 0-3-3V17q0-5 5-6z" fill="#b3282d"/><path d="M10 17h12v10H10z" fill="#fbf1d8"/></svg>
