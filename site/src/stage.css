.stage { display: block; width: 100%; height: 100%; user-select: none }

.thumbnail { width: 100%; height: auto; aspect-ratio: 3 / 2; background: linear-gradient(var(--sky-high), var(--sky-middle), var(--sky-low)) }
.thumbnail :global(*) { animation: none !important }
