.customer { display: grid; gap: .35rem }
.customer :global(input) { width: 100% }
/* A name is cut off before it can cover an address, or wrap and pose as another choice. */
.customer :global([role=option]) {
  display: block; max-width: min(36rem, 100vw - 2rem); overflow: hidden; white-space: nowrap; text-overflow: ellipsis;
}
