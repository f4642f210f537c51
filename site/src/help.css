/* The heading takes the focus as the help opens, but it isn't a control. */
h2:focus { outline: none }
