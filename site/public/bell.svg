<svg xmlns="http://www.w3.org/2000/svg" viewBox="-46 -4 92 92" fill="#e8764a"><circle cy="5" r="7"/><circle cy="75" r="9"/><path d="M0 8C-20 8-27 24-28 42-29 54-34 59-40 64v7h80v-7C34 59 29 54 28 42 27 24 20 8 0 8Z"/></svg>
