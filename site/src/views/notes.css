.note { margin-top: 5px; color: #968573; font-size: clamp(0.78rem, 2.1cqw, 0.88rem); line-height: 1.1; text-align: center; }
.note b { color: #ff7b6b; }
.vouched, label { display: flex; align-items: center; gap: 10px; min-height: 38px; margin: 0; font-size: 1rem; }
.vouched { display: block; line-height: 38px; }
select { flex: none; width: auto; }
