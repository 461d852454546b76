# Comic Scroll Depth Map

An HTTP service that turns scrolling events into panel-by-panel attention for vertical comics.
