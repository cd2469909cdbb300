select { width: auto; min-height: 1.9rem; padding-block: 0; background-color: #2b2140 }
