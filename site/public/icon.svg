<svg xmlns="http://www.w3.org/2000/svg" viewBox="0 0 24 24"><path d="M1 6l7-3v15l-7 3zM16 6l7-3v15l-7 3z" fill="#b4441f"/><path d="M8 3l8 3v15l-8-3z" fill="#eab04a"/></svg>
