.pair { display: flex; }
