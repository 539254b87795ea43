ul { max-height: 12rem; margin: 0; overflow-y: auto; font-size: 0.85rem }
