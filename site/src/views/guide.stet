// How to work the chart.
pub view Guide() {
  <dl aria-label="How to use the chart">
    <dt>"Read"</dt>
    <dd>
      "Gold is when another town paid more after costs, by the news that had reached home. One trip is counted for each gold day."
    </dd>
    <dt>"Point"</dt>
    <dd>"Point at any day to see its trip, and click or tap to keep it."</dd>
    <dt>"Measure"</dt>
    <dd>"Drag the two blue cursors to count only the trips between them."</dd>
    <dt>"Zoom"</dt>
    <dd>"Pinch, or hold Ctrl and scroll. Drag to move along."</dd>
  </dl>
}
