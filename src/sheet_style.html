<style>
  body { margin: 2rem; background: #222; color: #eee; font: 15px/1.5 system-ui, sans-serif; }
  main { display: grid; grid-template-columns: repeat(auto-fill, minmax(280px, 1fr)); gap: 1rem; }
  figure { margin: 0; padding: 0.5rem; background: #111; border: 3px solid var(--mark, #111); }
  img { display: block; width: 100%; aspect-ratio: 4 / 3; object-fit: contain; }
  figcaption { padding-top: 0.5rem; overflow-wrap: anywhere; }
  mark { float: right; padding: 0 0.5em; background: var(--mark); color: #111; font-weight: bold; }
  dl { display: flex; justify-content: space-between; margin: 0.25rem 0 0; font-size: 13px; }
  dt { color: #aaa; }
  dd { margin: 0; }
  .ok mark { display: none; }
  .blank { --mark: #bbb; }
  .thin { --mark: #6cb8ff; }
  .overexposed { --mark: #ffb040; }
</style>
