# Greek Sentence Reading Guide

An HTTP service that takes a student from a Greek sentence's main verb outward, asking about word
forms and connections while keeping legitimate ambiguities open.
