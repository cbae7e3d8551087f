/* A finger that moves up or down still scrolls the page. */
.editor { touch-action: pan-y }
.editor.blocking, .editor.blocking .truck { cursor: crosshair }

.truck.parked { cursor: grab }
.truck.halted { cursor: pointer }
.truck:is(.parked, .halted):hover { filter: brightness(1.07) drop-shadow(0 1px 2px rgb(0 0 0 / 0.35)) }
.truck:focus:not(:focus-visible) { outline: none }
