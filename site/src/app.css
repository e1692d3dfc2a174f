.page { display: grid; gap: 14px; max-width: 1360px; margin: 0 auto; padding: 14px 20px 48px }

h1 { font-size: 1.75rem }

@media (max-width: 700px) {
  .page { padding-inline: 10px }
  h1 { font-size: 1.45rem }
}
