/* A file's name may be long, and have no spaces. */
h2 {
  overflow-wrap: anywhere;
}
