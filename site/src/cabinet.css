.shelves {
  display: grid;
  grid-template-columns: repeat(auto-fill, minmax(min(16rem, 45%), 1fr));
  row-gap: 1.75rem;
  margin: 0;
  padding: 0;
  list-style: none;
}

li { display: grid; align-content: start; justify-items: center; margin: 0; text-align: center }

.shelf {
  display: grid;
  width: 100%;
  margin-bottom: 0.5rem;
  padding-inline: 10%;
  border-bottom: 0.6rem solid #5a3d24;
}
