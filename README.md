# palette_fade
Plans fades for indexed-color palettes, frame by frame, in fixed point.
