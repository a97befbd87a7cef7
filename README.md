# dissect

Cuts one grid silhouette into a few connected pieces that rearrange into another.
