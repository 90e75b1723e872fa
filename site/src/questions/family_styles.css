.style-picker { max-width: 20rem; }
.family-summary { margin: 0; padding: 0; list-style: none; }
.family-summary li { margin: 0; }
.fates { display: grid; grid-template-columns: repeat(auto-fill, minmax(min(100%, 16rem), 1fr)); gap: .9rem; }
.fates:empty { display: none; }
.fates fieldset { margin: 0; }
