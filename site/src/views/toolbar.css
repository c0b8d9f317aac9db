.toolbar { display: flex }

@media print { .toolbar { display: none } }
