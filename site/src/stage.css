/* In a window that's too small for the words, the picture still needs a size to fit to. */
#room { grid-area: room; min-width: 1rem; min-height: max(20vh, 1px) }
