<style>
  polygon, polyline, rect, circle { fill: none; stroke: #222; stroke-width: 0.3; stroke-linejoin: round }
  text { font: 3.2px Helvetica, Arial, sans-serif; fill: #222; text-anchor: middle }
  .paper { fill: #fff; stroke: none }
  .thin { stroke: #555; stroke-width: 0.15 }
  .guide { stroke: #555; stroke-width: 0.2; stroke-dasharray: 3 1 0.5 1 }
  .solid { fill: #222; stroke: none }
  .walk { stroke: #7a4a12; stroke-width: 0.2 }
  .space { fill: #f6f6f3; stroke: #888 }
  .structure { fill: #d9d9d6 }
  .wood { fill: #f3e2c0 }
  .turn { fill: #e8cc98 }
  .finish { fill: #b98a4e; stroke-width: 0.15 }
  .opening { stroke: #1660a8; stroke-width: 0.5; stroke-dasharray: 3 1.5 }
  .clearance { fill: #e4effa; stroke: none }
  .alert { stroke: #b3261e; stroke-width: 0.4 }
  .title { font-size: 7px; font-weight: bold; text-anchor: start }
  .heading { font-size: 3.6px; font-weight: bold; text-anchor: start }
  .left { text-anchor: start }
  .right { text-anchor: end }
  .small { font-size: 2.6px }
  .level { font-size: 2.6px; text-anchor: end; stroke: #e4effa; stroke-width: 0.8; paint-order: stroke }
  .opening-label { fill: #1660a8 }
  .alert-label { fill: #b3261e; font-weight: bold }
</style>
