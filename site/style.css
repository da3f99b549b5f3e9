@import "stet/look";

html, body { margin: 0; height: 100%; overflow: hidden; background: #05060a; }
main { height: 100dvh; display: flex; flex-direction: column; color: #d9d6cc; background: #05060a; }

.stage { position: relative; flex: 1; min-height: 0; overflow: hidden; }
.stage canvas { position: absolute; inset: 0; width: 100%; height: 100%; touch-action: none; }
.stage .alert { position: absolute; top: 45%; left: 50%; translate: -50% -50%; }
