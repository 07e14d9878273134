form { display: flex; flex-flow: row wrap; align-items: end; gap: 0.6rem; max-width: none; }
form label { flex: 1 1 14rem; }
form button { align-self: end; }
.alert { margin: 0; }
