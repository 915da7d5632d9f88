.alert { display: flex; align-items: center; justify-content: space-between; gap: 0.6rem; padding-block: 0.4rem }
button { flex: none }
