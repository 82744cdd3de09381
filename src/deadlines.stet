// How sure it is that a close or a final's end that's due gets saved. So far that's only tested.
