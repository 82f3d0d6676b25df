<style>
  body { font: 16px/1.5 system-ui, sans-serif; max-width: 80rem; margin: 2rem auto; padding: 0 1rem }
  h3, code { font-family: ui-monospace, monospace; overflow-wrap: anywhere }
  section { border-top: 1px solid #ccc; padding-bottom: 1rem }
  .versions { display: flex; gap: 1rem }
  figure { flex: 1; min-width: 0; margin: 0 0 .5rem }
  img { max-width: 100%; border: 1px solid #ccc }
  iframe { width: 100%; height: 20rem; border: 1px solid #ccc }
  label { display: block; margin-bottom: .5rem }
</style>
