.kinds { margin: 0; padding: 0; list-style: none }
.kinds li { margin: 0 }
