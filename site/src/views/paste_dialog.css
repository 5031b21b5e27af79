textarea { min-height: 10rem; max-height: 45dvh; }
