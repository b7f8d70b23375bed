.diagram { width: var(--diagram); border-radius: 50%; background: var(--panel); }
.line { stroke: #ffffff26; stroke-width: 0.4; }
.thread { fill: none; stroke: var(--gold); stroke-width: 1.3; }
circle { fill: #f7ecd4; stroke: var(--panel); stroke-width: 0.8; }
