.moving { --gap: 0.4rem; grid-column: 1 / -1; scroll-margin-top: 1rem }

.caps { display: grid; grid-template-columns: repeat(auto-fill, minmax(min(9.5rem, 100%), 1fr)); gap: 1rem 1.25rem; margin-top: 0.6rem }
select { width: 100%; min-width: 0 }
