.welcome {
  display: grid;
  grid-template-columns: repeat(auto-fit, minmax(min(22rem, 100%), 1fr));
  place-content: center;
  align-items: center;
  gap: 2rem 3rem;
  max-width: 62rem;
  min-height: 100dvh;
  margin-inline: auto;
  padding: 3.5rem 1.5rem;
}

.roof {
  --tank-width: min(5.5rem, 16vw);
  display: flex;
  gap: 1rem;
  padding-inline: 1rem;
  border-bottom: 0.6rem solid color-mix(in srgb, #c9a961 50%, var(--background));
}

h1 { margin: 0; font-size: clamp(1.8rem, 4vw, 2.4rem); line-height: 1.15 }
p { margin: 0 }
.lead { color: var(--muted-foreground); font-size: 1.15rem }
.language { position: absolute; top: 0.75rem; inset-inline-end: 0.75rem }
