.finale {
  display: flex;
  flex-wrap: wrap;
  align-items: center;
  gap: 0.4rem 0.6rem;
  padding: 0.5rem 0.8rem;
  border: 2px solid var(--gold);
  border-radius: 12px;
  background: color-mix(in srgb, var(--gold) 16%, var(--paper));
}

p { flex: 1 1 18rem; font-size: 0.88rem }
strong { display: block; font: bold 1.3rem / 1.25 var(--font-heading) }
.stars { color: #d2940c }
.award { font-size: 2.3rem; line-height: 1; animation: pop 0.7s cubic-bezier(0.3, 1.8, 0.5, 1) }

@keyframes pop { from { scale: 0 } }
