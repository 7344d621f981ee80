. = sky
o = foam
~ = navy

..o.....o...
.o~o...o~o..
o~~~o.o~~~o.
~~~~~o~~~~~o
~~~~~~~~~~~~
