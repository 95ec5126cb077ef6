<style>
  @page { size: A4; margin: 15mm; }
  body { width: 180mm; margin: 0 auto; font: 11pt sans-serif; color: black; background: white; }
  header { display: flex; justify-content: space-between; align-items: baseline; }
  h1 { font-size: 16pt; }
  h2 { margin: 6mm 0 2mm; font-size: 14pt; font-weight: normal; overflow-wrap: anywhere; }
  h2 small { float: right; font-size: 10pt; }
  section { break-inside: avoid; }
  section div { display: grid; grid-template-columns: repeat(10, 1fr); gap: 1mm; margin-top: 1mm; }
  svg { width: 100%; fill: none; stroke-linecap: round; stroke-linejoin: round; }
  rect { stroke: black; stroke-width: 25; }
  path { stroke: #aaa; stroke-width: 15; stroke-dasharray: 60 90; }
  .earlier { stroke: #999; stroke-width: 90; }
  .added { stroke: black; stroke-width: 130; }
  circle { stroke: black; stroke-width: 50; fill: white; }
</style>
