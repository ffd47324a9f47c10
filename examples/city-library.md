# City Library Catalog Bid

## Hosting

### Disaster Recovery
Each backup is encrypted and copied to a second region.

### Support
The help desk answers within an hour.

## Rollout

### Staff Training
Librarians get two days of training on site.
