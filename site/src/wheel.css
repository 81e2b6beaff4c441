.wheel { width: 100%; height: auto; aspect-ratio: 1; border-radius: 50%; box-shadow: 0 1rem 3rem #0009 }
