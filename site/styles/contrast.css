/* In high contrast the browser drops backgrounds and recolors text, but leaves drawings alone. */
@media (forced-colors: active) {
  /* A photo is a picture. Its frame tells a dark edge from a black page. */
  .photo:not(.blank) > div { forced-color-adjust: none; box-shadow: 0 0 0 1px CanvasText }
  .photo > div:focus-visible { outline-color: Highlight }

  .chart svg > text, .aging > text { fill: CanvasText }
  .aging > path { stroke: CanvasText }
  .visits .sortable-handle { color: CanvasText }
  .tick { color: inherit }
}
