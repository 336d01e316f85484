/* However many columns there are, Next number stays under the rival's card. */
.cards { display: grid; grid-template: 1fr / minmax(0, 1fr); gap: 12px }

/* Beside the board, the guide comes first, unless Next number or the crops need the room. */
@media (width >= 960px) {
  .timed #guide { order: -1 }
}

.over #guide { order: 1 }
