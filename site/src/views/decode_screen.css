.fields { display: flex; flex-wrap: wrap; align-items: start; gap: 1rem; }
.text { flex: 4 1 22rem; min-width: 0; }
.sender { flex: 1 1 10rem; }
textarea { max-height: 14rem; }
