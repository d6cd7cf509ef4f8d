<!doctype html>
<title>Home</title>
<a href="archive/">archive/</a>
<a href="tags/baking.html">tags/baking.html</a>
