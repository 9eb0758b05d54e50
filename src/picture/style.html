<style>
  text { font-family: Helvetica, Arial, "Liberation Sans", sans-serif; fill: #1f2937 }
  .name, .address, .code { font-family: Menlo, "DejaVu Sans Mono", Consolas, monospace }
  .name, .address, .middle { text-anchor: middle }
  .page { fill: #f1f0ec }
  .panel { fill: #fff; stroke: #dcdad3 }
  .title { font-size: 28px; font-weight: bold }
  .heading { font-size: 20px; font-weight: bold }
  .label { font-size: 14px; fill: #5f6875 }
  .address { font-size: 11px; fill: #7b8492 }
  .slot { fill: #fafafa; stroke: #d4d7dd }
  .rail { fill: #1f2937 }
  .focus { fill: none; stroke: #f59e0b; stroke-width: 3.5 }
  .badge { font-size: 14px; font-weight: bold; text-anchor: middle; fill: #fff }
  .box { stroke-width: 1.6 }
  .box rect { stroke: currentColor }
  .box circle { fill: currentColor }
  .live { color: #2563eb; fill: #dbeafe; marker-end: url(#live) }
  .garbage { color: #8b93a1; fill: #eceef1; marker-end: url(#garbage) }
  .queued { color: #b45309; fill: #fde68a; marker-end: url(#queued) }
  .kept { color: #15803d; fill: #c9f2d6; marker-end: url(#kept) }
  .leaked { color: #c81e1e; fill: #fecaca; marker-end: url(#leaked) }
  .forwarding { color: #9a6fe0; fill: #f5f0ff; marker-end: url(#forwarding) }
  .root { color: #1f2937; marker-end: url(#root) }
  .freed { color: #b6bcc6; fill: none }
  .freed rect { stroke: none }
  .freed .name { fill: #8b93a1; text-decoration: line-through }
  .garbage .name { fill: #5f6875 }
  .forwarding .name { fill: #6d3fc0; font-size: 13px }
  .garbage rect, .forwarding rect, .arrow.queued { stroke-dasharray: 5 3 }
  .arrow { fill: none; stroke: currentColor; stroke-width: 2 }
  .arrow.forwarding { stroke-width: 1.5; stroke-dasharray: 2 3 }
  .bar { fill: currentColor }
  .figures { font-size: 16px; font-weight: bold }
  .caption, .warning { font-size: 16px }
  .warning { fill: #991b1b }
  .alarm { fill: #fef2f2; stroke: #f3a5a5 }
  .narration { font-size: 21px }
  .code { font-size: 14px }
  .current { fill: #fde68a }
</style>
<defs>
  <marker id="live" markerWidth="5" markerHeight="4" refX="4.2" refY="2" orient="auto"><path d="M0 0L5 2L0 4z" fill="#2563eb"/></marker>
  <marker id="garbage" markerWidth="5" markerHeight="4" refX="4.2" refY="2" orient="auto"><path d="M0 0L5 2L0 4z" fill="#8b93a1"/></marker>
  <marker id="queued" markerWidth="5" markerHeight="4" refX="4.2" refY="2" orient="auto"><path d="M0 0L5 2L0 4z" fill="#b45309"/></marker>
  <marker id="kept" markerWidth="5" markerHeight="4" refX="4.2" refY="2" orient="auto"><path d="M0 0L5 2L0 4z" fill="#15803d"/></marker>
  <marker id="leaked" markerWidth="5" markerHeight="4" refX="4.2" refY="2" orient="auto"><path d="M0 0L5 2L0 4z" fill="#c81e1e"/></marker>
  <marker id="forwarding" markerWidth="5" markerHeight="4" refX="4.2" refY="2" orient="auto"><path d="M0 0L5 2L0 4z" fill="#9a6fe0"/></marker>
  <marker id="root" markerWidth="5" markerHeight="4" refX="4.2" refY="2" orient="auto"><path d="M0 0L5 2L0 4z" fill="#1f2937"/></marker>
</defs>
