/* So that no name can push the addresses out of sight. */
.name { display: inline-block; max-width: 18rem; overflow: clip; white-space: normal; overflow-wrap: anywhere }
