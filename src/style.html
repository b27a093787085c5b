<style>
  body { font: 15px/1.45 system-ui, sans-serif; color: #1c2430; max-width: 48rem; margin: 2.5rem auto; padding: 0 1.5rem; }
  header, .parties { display: flex; justify-content: space-between; gap: 2rem; }
  header { align-items: baseline; border-bottom: 3px solid #1f4e79; }
  h1 { font-size: 1.8rem; margin: 0 0 .4rem; color: #1f4e79; }
  h2 { font-size: 1.05rem; margin: 2rem 0 .4rem; break-after: avoid; }
  .parties { margin: 1.5rem 0; }
  .label, .why, th { color: #566173; font-size: .88rem; }
  table { width: 100%; border-collapse: collapse; }
  th, td { text-align: left; vertical-align: top; padding: .45rem .9rem .45rem 0; border-bottom: 1px solid #d9dee5; }
  th:last-child, td:last-child { padding-right: 0; }
  tr { break-inside: avoid; }
  .number { text-align: right; font-variant-numeric: tabular-nums; }
  td.number, td.date { white-space: nowrap; }
  .total td { font-weight: 700; border-top: 2px solid #1c2430; border-bottom: 0; }
  @media print { body { margin: 0 auto; font-size: 13px; } }
</style>
