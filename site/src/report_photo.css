.photo { align-self: start; justify-self: start }
.photo img { display: block; max-width: 100%; max-height: 16rem; border-radius: 8px }
