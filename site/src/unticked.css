/* It stays in sight below the header, however far down the list they had read. */
.waiting { position: sticky; top: 4.5rem; z-index: 1 }
