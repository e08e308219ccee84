# Make the build for hosting first, as README.md says. Its programs need no libraries, and Alpine has
# the certificates by which the mail relay is checked.
FROM alpine:3
RUN adduser -D -H app && install -d -o app -m 700 /disk
COPY out/ /app/
USER app

# The data is a folder on the volume, so that a restored backup can go beside it.
VOLUME /disk
ENV HOST=0.0.0.0 PORT=8080 DATA=/disk/data
EXPOSE 8080
CMD ["/app/main"]
