# The data and any secrets stay out of the build.
*
!out
