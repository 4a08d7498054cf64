.share { display: inline-grid; grid-template-columns: 7rem 2.6rem; align-items: center }
.link { font-weight: 650 }
