.track { stroke: #0a0e1c; stroke-width: 2; stroke-linecap: round }
.track.in-view { stroke: #fff3cf }
.panel .fields { grid-template-columns: 3fr 2fr }
strong { color: #fff3cf; white-space: nowrap }
