/* Beside the board, the guide comes first, until a finished game needs the room for the crops. */
@media (width >= 960px) {
  #guide { order: -1 }
}

.over #guide { order: 1 }
