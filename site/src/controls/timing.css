.period { display: grid; grid-template-columns: 1fr 1fr auto; align-items: end; gap: 0.6rem; }
.period label { font-weight: 400; }
.period select { width: 100%; }
